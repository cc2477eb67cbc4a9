// The catalog that's being searched.
import ../catalog/made_up
import ../rules/catalog { Catalog }

pub var own: Catalog? = none

pub live built_in = made_up.read()
pub live current = @own else @built_in

pub fn use(take next: Catalog) { @own = next }
