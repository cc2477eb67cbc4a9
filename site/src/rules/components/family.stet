// A family of buttons. `place` is where it comes in its catalog, from 0.

pub data Family { place: Int = 0, key name: Text, purpose: Text = "" }
