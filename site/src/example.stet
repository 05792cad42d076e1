// An invented viaduct, which the page opens with. It has one contradiction, on purpose.
import ./rules/survey { Material, Spot, Survey, Work, dating, link }
import ./rules/years { Span }

pub fn example_survey() -> Survey {
  build() catch _ { panic("the example's names and observations make sense") }
}

fn add(edit survey: Survey, name: Str, material: Material, note: Str) -> Int {
  survey.add_work(Work { name, material, note })
}

fn build() -> Survey {
  var it = Survey("Glen Darroch Viaduct")
  piers = add(edit it, "Pier ashlar", :stone, "Red sandstone, with masons' marks.")
  arches = add(edit it, "Arch masonry", :stone, "Five semicircular spans.")
  crack = add(edit it, "Settlement crack", :opening, "Runs up the spandrel over pier 2.")
  lime = add(edit it, "Lime repointing", :mortar, "Soft and buff, with shell in the sand.")
  tie = add(edit it, "Iron tie", :iron, "A rod through both spandrel walls.")
  plate = add(edit it, "Pattress plate", :iron, "Cast iron, with no maker's name.")
  whin = add(edit it, "Whinstone patch", :patch, "Dark rubble, low on pier 3.")
  brick = add(edit it, "Blue brick patch", :patch, "Engineering brick, in English bond.")
  parapet = add(edit it, "Rebuilt parapet", :stone, "Paler stone, sawn by machine.")
  collar = add(edit it, "Scour collar", :concrete, "Round the foot of pier 3.")
  drain = add(edit it, "Drain hole", :opening, "Cored, and lined with clay pipe.")
  cement = add(edit it, "Cement pointing", :mortar, "Hard gray ribbon pointing.")

  it.observe(link(arches, :built_with, piers), source: "The courses bond at the springing")
  it.observe(dating(piers, Span { from: 1861, to: 1863 }), source: "Contractor's accounts")
  it.observe(link(crack, :cuts, arches))
  it.observe(link(lime, :overlies, piers))
  it.observe(link(tie, :cuts, crack), source: "The rod is drilled across it")
  it.observe(link(tie, :cuts, arches))
  it.observe(link(plate, :built_with, tie))
  it.observe(dating(tie, Span { from: 1891, to: 1891 }), source: "Engineer's letter book")
  it.observe(link(whin, :cuts, lime))
  it.observe(link(whin, :cuts, piers))
  it.observe(link(brick, :overlies, plate), source: "The brick laps the rim of the plate")
  it.observe(link(parapet, :overlies, lime))
  it.observe(dating(parapet, Span { to: 1908 }), source: "Shown on a postcard sent in 1908")
  it.observe(link(collar, :overlies, whin))
  it.observe(dating(collar, Span { from: 1948, to: 1949 }), source: "Flood repair file")
  it.observe(link(drain, :cuts, brick))
  it.observe(dating(brick, Span { to: 1936 }), source: "Inspection photograph")
  it.observe(link(cement, :overlies, brick))
  it.observe(link(cement, :overlies, collar))
  it.observe(link(cement, :overlies, drain), source: "Seen through binoculars")
  it.observe(dating(cement, Span { from: 1962, to: 1962 }), source: "Scratched in the wet mortar")
  it.observe(dating(drain, Span { from: 1974, to: 1974 }), source: "Drainage works order")

  spots = [
    (piers, 250, 330),
    (arches, 170, 172),
    (crack, 410, 228),
    (lime, 570, 318),
    (tie, 410, 168),
    (plate, 325, 146),
    (whin, 570, 384),
    (brick, 495, 146),
    (parapet, 770, 120),
    (collar, 570, 455),
    (drain, 570, 186),
    (cement, 570, 252),
  ]
  for (number, x, y) in spots { it.move_mark(number, Spot { x, y }) }

  it
}
