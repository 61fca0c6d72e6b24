// Catalog files for the scripts and the scenes. These types check nothing, unlike the server's own,
// so that a test can write a catalog with a mistake.
import json { Json }

pub data Image {
  name: Text,
  revision: Int? = none,
  min_memory_mb: Int,
  requires: List<Text> = [],
  incompatible: List<Text> = [],
  options: List<Text> = [],
}

pub data Workaround { component: Text, images: List<Text>? = none, options: List<Text> }

pub data Pin { image: Text, machines: List<Text> }

pub data Catalog {
  images: List<Image>,
  workarounds: List<Workaround> = [],
  retry_after: Int? = none,
  pins: List<Pin> = [],
}

pub Catalog is Json

const sample_file: [u8] = embed "../../catalog.json"

// The images are desktop-12, desktop-11 and desktop-lite, and `retry_after` is 5.
pub fn sample() -> Catalog { json.decode_strict<Catalog>(sample_file) }

pub fn new_and_safe() -> Catalog {
  Catalog {
    images: [
      Image { name: "new", min_memory_mb: 2048 },
      Image { name: "safe", min_memory_mb: 512 },
    ],
  }
}

pub fn Catalog.image(self, name: Str) -> edit Image {
  @images.first_where(image => image.name == name) else panic("it's listed")
}

pub fn Catalog.with_revision(take self, name: Str, revision: Int) -> Catalog {
  @image(name).revision = revision
  self
}

pub fn Catalog.text(self) -> Text { json.encode(self) }
