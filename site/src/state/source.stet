// The catalog that's being searched.
import ../catalog/made_up

pub var current = made_up.read()
