// The lie of the garden: three beds of six plots, and how far aphids carry the sickness over them.
import ./bulb { Richness }

pub const plots_per_bed = 6
pub const plot_count = 18
pub const greatest_risk = 90

// The plots are numbered along each bed in turn, from the wall down to the canal.
pub type Plot = Int where 0 <= it < plot_count

pub table Bed | label: Str   | richness: Richness {
  wall        | "Wall bed"   | 10
  middle      | "Middle bed" | 0
  canal       | "Canal bed"  | 20
}

pub fn bed_of(plot: Plot) -> Bed { Bed.all[plot / plots_per_bed] }

pub fn Bed.plots(self) -> List<Plot> {
  List.filled_by(plots_per_bed, along => Plot(Int(self) * plots_per_bed + along))
}

// The chance in a hundred that aphids carry the sickness from one plot to another in a year.
pub fn contagion(from: Plot, to: Plot) -> Int {
  claim 0 <= result <= 50
  claim if are_far_apart(from, to) { result == 0 }

  contagion_over(beds_between(from, to), steps_between(from, to))
}

table contagion_over(beds: Int, steps: Int) -> Int {
  0 | 1 => 50
  0 | 2 => 10
  1 | 0 => 25
  1 | 1 => 10
  _ | _ => 0
}

// Three or more moves apart, going along the beds and across them.
pub spec fn are_far_apart(a: Plot, b: Plot) -> Bool {
  (a / 6 - b / 6).abs() + (a % 6 - b % 6).abs() >= 3
}

fn beds_between(a: Plot, b: Plot) -> Int { (a / plots_per_bed - b / plots_per_bed).abs() }
fn steps_between(a: Plot, b: Plot) -> Int { (a % plots_per_bed - b % plots_per_bed).abs() }
