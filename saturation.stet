// Half-precision pressure–temperature tables for a refrigerant's saturation curve.

pub module
