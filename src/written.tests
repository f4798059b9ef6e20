// Writes a model for the parser to read, and keeps its rules' sides for the slow reference.
import ./generated { Sides }
import ./model { Model }
import ./samples { pattern_of }

pub data LocalRate { rate: F64, max_bonds: Int }

pub type WrittenModel {
  source: Text,
  pub readonly rules: List<Sides> = [],  // In the order of the parsed model's rules.
}

pub fn WrittenModel.new(starts: Str) -> WrittenModel {
  WrittenModel { source: "molecule A(x, y, s\{u, p}) {starts}" }
}

pub fn WrittenModel.add_rule(
  edit self,
  left: Str,
  right: Str,
  rate: F64,
  local: LocalRate? = none,
) {
  sides = Sides { left: pattern_of(left), right: pattern_of(right) }
  @source.add("\nrule r{@rules.size}: {left} -> {right} @ {rate}")
  LocalRate { rate: local_rate, max_bonds } = local else return @rules.push(sides)

  @source.add(" local {local_rate} within {max_bonds}")
  @rules.extend(sides.of_each_sort(max_bonds))
}

pub fn WrittenModel.parse(self, shapes: [Text] = []) -> Model {
  var source = copy @source
  for at, shape in shapes { source.add("\nshape s{at}: {shape}") }
  model.parse(source)
}
