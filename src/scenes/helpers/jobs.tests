// The circuits and panels that scenes on several subjects start from.
import ../../samples { circuit }
import ../../schedule { Circuit, Name, Ordinal }
import ./requests { add_draft, add_panel, approve, get_panel, slots_json }

pub const heater = Circuit { label: "Heater", slots: [1, 3], amps: 32, continuous: true }
pub const lights = Circuit { label: "Lights", slots: [2], amps: 10, continuous: false }
pub const pump = Circuit { label: "Pump", slots: [4], amps: 15, continuous: false }
pub const fan = Circuit { label: "Fan", slots: [6], amps: 5, continuous: false }

pub fn labeled(label: Name, slot: Ordinal) -> Circuit { Circuit { ..circuit([slot]), label } }

// Slots 1, 2, 5 and 6 are on phase A, and 3, 4, 7 and 8 on phase B.
pub const site_slots = slots_json("AB", 8)

// Adds MDP, which has a 125 A feeder and 35 A on phase A, and LP1 below it. LP1 has a 100 A feeder,
// and is at revision 1 with the heater and the lights. This takes four of Ann's entries.
pub fn add_lp1() -> Text {
  main_panel = add_panel("MDP", "125", none, site_slots)
  panel = add_panel("LP1", "100", main_panel, site_slots)
  expect approve(add_draft(main_panel, 0, [circuit([1], 35)])).status() == 200
  expect approve(add_draft(panel, 0, [heater, lights])).status() == 200
  panel
}

pub data Site { temp: Text, mdp: Text, dp1: Text, lp1: Text }

// TEMP feeds DP1, which feeds LP1, and MDP feeds nothing. All are empty, and there are no drafts.
pub fn add_site(mdp_amps: Str = "100", lp1_amps: Str = "100") -> Site {
  temp = add_panel("TEMP", "100", none, site_slots)
  mdp = add_panel("MDP", mdp_amps, none, site_slots)
  dp1 = add_panel("DP1", "100", temp, site_slots)
  Site { temp, mdp, dp1, lp1: add_panel("LP1", lp1_amps, dp1, site_slots) }
}

// The site once MDP has 50 A on phase A, DP1 has the lights and LP1 has the heater. This takes
// seven of Ann's entries.
pub fn add_loaded_site() -> Site {
  site = add_site(mdp_amps: "400", lp1_amps: "60")
  for (panel, only) in [(site.mdp, circuit([1], 50)), (site.dp1, lights), (site.lp1, heater)] {
    expect approve(add_draft(panel, 0, [only])).status() == 200
  }

  site
}

pub fn Site.bodies(self) -> List<Text> {
  [@temp, @mdp, @dp1, @lp1].map(id => get_panel(id).body).map(body => Text(body))
}
