// Sends the nearest repair crew to a fault on a feeder line, and lists those in range.
//
//   substation --400-- junction --250-- mill --300-- farm
//                         |
//                        150
//                         |
//                       school --500-- clinic

import centroid { Edge, Marks, Tree }

table Site   | title: Str {
  substation | "the substation"
  junction   | "the junction"
  mill       | "the mill"
  farm       | "the farm"
  school     | "the school"
  clinic     | "the clinic"
}

fn cable(from: Site, to: Site, meters: Int) -> Edge {
  Edge { from: Int(from), to: Int(to), length: meters }
}

fn title(node: Int) -> Str { Site.all[node].title }

fn report(crews: Marks, fault: Site) {
  crew = crews.nearest(Int(fault)) else return Console.print("No crew is free.")
  Console.print(
    "The nearest crew to {fault.title} is at {title(crew.node)}, {crew.distance} m away."
  )
  Console.print("Crews within 1000 m: {crews.count_within(Int(fault), 1000)}")
  for near in crews.list_within(Int(fault), 1000, most: Site.all.size) {
    Console.print("  {near.distance} m away, at {title(near.node)}")
  }
}

fn main() {
  feeder = Tree.new(Site.all.size, [
    cable(:substation, :junction, 400),
    cable(:junction, :mill, 250),
    cable(:mill, :farm, 300),
    cable(:junction, :school, 150),
    cable(:school, :clinic, 500),
  ])

  var crews = Marks.new(feeder)
  crews.mark(Int(Site.substation))
  crews.mark(Int(Site.school))
  crews.mark(Int(Site.clinic))
  report(crews, :farm)

  // That crew is now busy.
  crews.unmark(Int(Site.school))
  report(crews, :farm)

  Console.print("To connect the substation, the farm and the clinic:")
  for edge in feeder.skeleton([Int(Site.substation), Int(Site.farm), Int(Site.clinic)]).edges {
    Console.print("  {edge.length} m from {title(edge.from)} to {title(edge.to)}")
  }
}
