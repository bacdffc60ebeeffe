// A page from a lab notebook: the density of a metal cube, and whether heating changed its mass.
import sigfig { count, exact, measured }

fn main() {
  dish = measured("12.1043", "the empty dish")
  cold = measured("55.9871", "the cold weighing")
  edge_in_inches = measured("1.00", "the ruler")

  mass = cold.sub(dish)
  volume = edge_in_inches.mul(exact("2.54")).pow(3)
  density = mass.div(volume)
  Console.print("Mass in g:        {mass.explain()}")
  Console.print(
    "Volume in cm³:    {volume}, rounded from {volume.unrounded() else panic("it fits")}"
  )
  Console.print("Density in g/cm³: {density.explain()}")
  Console.print("Density in kg/m³: {density.mul(count(1000)).scientific()}")

  change = measured("55.99", "the hot weighing").sub(cold)
  Console.print("Change in g:      {change.explain()}")
  if change.is_cancelled() {
    Console.print("Any change was too small for that balance to show.")
  }
}
