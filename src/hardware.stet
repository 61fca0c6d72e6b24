// What a machine is made of, and the patterns by which the catalog names its parts.
import ./names { Component }

pub data Hardware { memory_mb: u32, components: List<Component> }

// Either a component, or the start of one followed by a star, as in "pci:10de:*".
pub type Pattern = Text
  where names.is_name(it.trim_suffix("*")), "must be a lower-case component, which may end with *"

fn matches(pattern: Pattern, component: Component) -> Bool {
  match pattern.strip_suffix("*") {
    some(prefix) => component.starts_with(prefix)
    none => component == pattern
  }
}

expect matches("pci:10de:*", "pci:10de:0a65") and not matches("pci:10de:*", "pci:8086:10de")
expect matches("cpu:sse", "cpu:sse") and not matches("cpu:sse", "cpu:sse2")

pub fn Hardware.has(self, pattern: Pattern) -> Bool {
  claim result == @includes(pattern)

  @components.any(component => matches(pattern, component))
}

// What `has` means, written separately for the claims.
pub spec fn Hardware.includes(self, pattern: Pattern) -> Bool {
  if pattern.strip_suffix("*") is some(prefix) {
    any component in @components { component.starts_with(prefix) }
  } else {
    any component in @components { component == pattern }
  }
}

// Their order doesn't matter, and nor does the memory.
pub fn Hardware.has_same_components(self, other: Hardware) -> Bool {
  claim result == @lists_same_components(other)

  Set.of(@components) == Set.of(other.components)
}

pub spec fn Hardware.lists_same_components(self, other: Hardware) -> Bool {
  every component: Component {
    @components.has(component) == other.components.has(component)
  }
}
