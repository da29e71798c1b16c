// Money is exact to the paisa.

pub type Rupees = Decimal(2)
pub type Amount = Rupees where it >= 0
