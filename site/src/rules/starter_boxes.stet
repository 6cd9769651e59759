// Boxes to start from, with sizes that are typical of sectional track in each scale.
import ./cars { Car }
import ./fit { Tolerance }
import ./layout { Kind, Layout, Name, Quantity }
import ./plan { Plan }
import ./shapes { Arc, Length, Radius, Sweep }
import ./tabletop { Scale, Tabletop }

pub table StarterBox | label: Str     | detail: Str                     | scale: Scale {
  ho                 | "HO"           | "30° curves and 15° switches"   | :ho
  oo                 | "OO"           | "45° curves and 22.5° switches" | :ho
  inches             | "HO in inches" | "18-inch and 22-inch curves"    | :ho
  n                  | "N"            | "45° curves and 15° switches"   | :n
}

// A bare table, with everything still in the box.
pub fn StarterBox.plan(self) -> Plan {
  layout = Layout(@kinds())
  match @scale {
    :ho => Plan {
      table: Tabletop { width: 2400, depth: 1200 },
      scale: :ho,
      tolerance: Tolerance { gap: 2, angle: 1 },
      car: Car { length: 303.0, width: 36.0, trucks: 218.0 },
      layout,
    }
    :n => Plan {
      table: Tabletop { width: 1500, depth: 800 },
      scale: :n,
      tolerance: Tolerance { gap: 1, angle: 1 },
      car: Car { length: 165.0, width: 20.0, trucks: 119.0 },
      layout,
    }
  }
}

fn StarterBox.kinds(self) -> List<Kind> {
  match self {
    :ho => ho_kinds
    :oo => oo_kinds
    :inches => inch_kinds
    :n => n_kinds
  }
}

const ho_kinds: List<Kind> = [
  straight("S239", 239.07, 16),
  straight("S231", 230.93, 12),
  straight("S119", 119.54, 3),
  straight("S107", 107.32, 2),
  straight("S62", 61.88, 3),
  curve("R1", 360.0, 30.0, 14),
  curve("R2", 421.88, 30.0, 10),
  curve("R3", 483.75, 30.0, 6),
  curve("R9", 907.97, 15.0, 6),
  curve("R2 ¼", 421.88, 7.5, 2),
] + switches(239.07, 907.97, 15.0, 3)

const oo_kinds: List<Kind> = [
  straight("S335", 335.0, 8),
  straight("S168", 167.5, 8),
  straight("S38", 38.0, 4),
  curve("R1", 371.0, 45.0, 8),
  curve("R2", 438.0, 45.0, 8),
  curve("R2 ½", 438.0, 22.5, 4),
  curve("R3", 505.0, 45.0, 8),
  curve("R852", 852.0, 11.25, 2),
] + switches(167.5, 438.0, 22.5, 2)

const inch_kinds: List<Kind> = [
  straight("9 in", 228.6, 16),
  straight("6 in", 152.4, 4),
  straight("3 in", 76.2, 4),
  straight("1½ in", 38.1, 4),
  curve("18 in", 457.2, 30.0, 14),
  curve("18 in ½", 457.2, 15.0, 4),
  curve("18 in ⅓", 457.2, 10.0, 4),
  curve("22 in", 558.8, 22.5, 16),
] + switches(228.6, 457.2, 30.0, 2)

const n_kinds: List<Kind> = [
  straight("S248", 248.0, 10),
  straight("S186", 186.0, 4),
  straight("S124", 124.0, 4),
  straight("S64", 64.0, 2),
  straight("S62", 62.0, 4),
  straight("S29", 29.0, 2),
  curve("R282", 282.0, 45.0, 8),
  curve("R315", 315.0, 45.0, 8),
  curve("R718", 718.0, 15.0, 4),
] + switches(186.0, 718.0, 15.0, 2)

fn straight(name: Name, length: Length, owned: Quantity) -> Kind {
  Kind { name, shape: :straight(length), owned }
}

fn curve(name: Name, radius: Radius, sweep: Sweep, owned: Quantity) -> Kind {
  Kind { name, shape: :curve(Arc { radius, sweep }), owned }
}

fn switches(length: Length, radius: Radius, sweep: Sweep, owned: Quantity) -> List<Kind> {
  arc = Arc { radius, sweep }
  [
    Kind { name: "Left", shape: :switch(:left, length, arc), owned },
    Kind { name: "Right", shape: :switch(:right, length, arc), owned },
  ]
}
