// Finds a material's temperatures that are so close that they'd split one amplitude sweep.
import ./temperature { Celsius }

// The temperatures that have been added, each under its whole degree. No two of them share one.
pub type SetPoints { by_degree: Map<(Text, Int), SetPoint> }

pub data SetPoint { temperature: Celsius, line: Int }

pub fn SetPoints.new() -> SetPoints { SetPoints { by_degree: Map() } }

// Adds a temperature that's new for this material, or returns one that's less than 1 C from it.
pub fn SetPoints.add(edit self, material: Str, temperature: Celsius, line: Int) -> SetPoint? {
  degree = temperature.to_int(:floor)
  for nearby in degree - 1..=degree + 1 {
    earlier = @by_degree.get((material, nearby)) else continue
    if (earlier.temperature - temperature).abs() < 1 { return earlier }
  }

  @by_degree[(material, degree)] = SetPoint { temperature, line }
  none
}
