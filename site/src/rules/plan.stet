// Everything that the owner has entered. This is what's saved, and what Undo brings back.
import json { Json }
import ./clearance { Car }
import ./fit { Tolerance }
import ./layout { Layout }
import ./tabletop { Scale, Tabletop }

pub data Plan { table: Tabletop, scale: Scale, tolerance: Tolerance, car: Car, layout: Layout }
pub Plan is Json
