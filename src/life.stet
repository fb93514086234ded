// A wheel's record. It says nothing about who owns the wheel.
import ./molds { Mold }

// A plain wheel has no starter culture.
pub data Life { culture: Mold?, made_on: Int }
