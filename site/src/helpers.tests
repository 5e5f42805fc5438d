// Helpers for tests that work on a lab directly.
import ./lab { Lab }
import ./scene { Scene }

// The same dish as the page opens with.
pub fn twin() -> Lab { Lab(Scene.wild.grow(1)) }
