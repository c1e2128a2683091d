// Gathers a file's rows into its homes.
import ./houses { House }
import ./stretches { Timed }

// What a row says of its home.
pub data Household { address: Text, town: Text, installer: Text, house: House }

pub data Row { home: Household, timed: Timed }
