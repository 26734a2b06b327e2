// The circuits and panels that scenes on several subjects start from.
import ../../samples { circuit }
import ../../schedule { Circuit, Name, Ordinal }
import ./requests { add_draft, add_split_panel, approve, get_panel }

pub const heater = Circuit { label: "Heater", slots: [1, 3], amps: 32, continuous: true }
pub const lights = Circuit { label: "Lights", slots: [2], amps: 10, continuous: false }
pub const pump = Circuit { label: "Pump", slots: [4], amps: 15, continuous: false }
pub const fan = Circuit { label: "Fan", slots: [6], amps: 5, continuous: false }

pub fn labeled(label: Name, slot: Ordinal) -> Circuit { Circuit { ..circuit([slot]), label } }

pub data Site { temp: Text, mdp: Text, dp1: Text, lp1: Text }

// TEMP feeds DP1, which feeds LP1, and MDP feeds nothing. All are empty, and there are no drafts.
pub fn add_empty_site() -> Site {
  (temp, mdp) = (add_split_panel("TEMP", "100"), add_split_panel("MDP", "100"))
  dp1 = add_split_panel("DP1", "100", temp)
  Site { temp, mdp, dp1, lp1: add_split_panel("LP1", "100", dp1) }
}

// TEMP feeds DP1, which has 10 A on phase A, and feeds LP1, which has the heater. MDP has 50 A on
// phase A, and feeds nothing. This takes seven of Ann's entries.
pub fn add_site() -> Site {
  (temp, mdp) = (add_split_panel("TEMP", "100"), add_split_panel("MDP", "400"))
  dp1 = add_split_panel("DP1", "100", temp)
  lp1 = add_split_panel("LP1", "60", dp1)
  for (panel, only) in [(mdp, circuit([1], 50)), (dp1, lights), (lp1, heater)] {
    expect approve(add_draft(panel, 0, [only])).status() == 200
  }

  Site { temp, mdp, dp1, lp1 }
}

pub fn Site.bodies(self) -> List<Text> {
  [@temp, @mdp, @dp1, @lp1].map(id => get_panel(id).body).map(body => Text(body))
}
