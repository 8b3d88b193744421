// Clusters some towns by the roads between them, tries a few cutoffs, and then opens a bridge.
import thresholds { Groups }

// The lengths are in kilometers.
const roads: List<(Text, Text, F64)> = [
  ("Ashby", "Brook", 4.5),
  ("Dale", "Eyam", 3.0),
  ("Cray", "Dale", 31.0),
  ("Brook", "Cray", 6.0),
  ("Ashby", "Cray", 9.5),
  ("Eyam", "Firle", 6.0),
]

fn build_road(edit towns: Groups<Text, F64>, from: Text, to: Text, km: F64) {
  match towns.link(from, to, km) {
    :redundant => Console.print("The road from {from} to {to} changes nothing.")
    :lowered(before) => Console.print("{from} and {to} now meet at {km} km, and not {before}.")
    :joined | :added_key => {}
  }
}

fn print_clusters(towns: Groups<Text, F64>, count: Int) {
  match towns.cutoff(count) {
    :at(km) => {
      clusters = towns.all_groups(km).map(group => group.join(", "))
      Console.print("{count} clusters, at {km} km: {clusters.join(" | ")}")
    }
    :skipped(km, fewer) =>
      Console.print("No cutoff gives {count} clusters, but {km} km gives {fewer}.")
    :below_every_link => Console.print("For {count} clusters, use no roads.")
    :out_of_reach => Console.print("These towns can't make {count} clusters.")
  }
}

fn main() {
  var towns = Groups<Text, F64>.new()
  for (from, to, km) in roads { build_road(edit towns, from, to, km) }
  for count in 2..=4 { print_clusters(towns, count) }

  build_road(edit towns, "Ashby", "Firle", 2.0)
  print_clusters(towns, 3)
  for step in towns.growth("Ashby") else [] {
    Console.print("At {step.level} km, Ashby's cluster has {step.size} towns.")
  }
}
