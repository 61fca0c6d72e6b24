// The operator's compatibility rules, as they're written in the catalog file.
import json { Json }
import ./hardware { Hardware, Pattern }
import ./names { ImageName }

pub data Image {
  name: ImageName,
  min_memory_mb: u32,
  requires: List<Pattern> = [],      // A machine needs every one of these,
  incompatible: List<Pattern> = [],  // and none of these.
}

// The most wanted image comes first, and the safest last.
pub data Catalog { images: List<Image> }
  where not images.is_empty(), "needs at least one image",
    has_distinct_names(images), "has two images with the same name"

pub Catalog is Json

fn has_distinct_names(images: [Image]) -> Bool {
  images.all(image => images.count(other => other.name == image.name) == 1)
}

pub fn Image.runs_on(self, hardware: Hardware) -> Bool {
  hardware.memory_mb >= @min_memory_mb
    and @requires.all(pattern => hardware.has(pattern))
    and not @incompatible.any(pattern => hardware.has(pattern))
}
