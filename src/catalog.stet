// The operator's compatibility rules, as they're written in the catalog file.
import bytes { Bytes }
import json { Json }
import ./hardware { Hardware, Pattern }
import ./names { BootOption, ImageName, MachineId }
import ./pins { Pins }

// An offer has to fit in one datagram, even for a machine that needs every workaround.
pub const max_options_size = 8_000

pub data Image {
  name: ImageName,
  revision: u32 = 1,
  min_memory_mb: u32,
  requires: List<Pattern> = [],      // A machine needs every one of these,
  incompatible: List<Pattern> = [],  // and none of these.
  options: List<BootOption> = [],
}

// Failures count against one revision of an image, so a mended image gets a fresh start.
pub data Build { image: ImageName, revision: u32 }

pub Build is Ordered, Bytes

pub Build is Shown {
  fn text(self) -> Text { "{@image}/{@revision}" }
}

// Startup options for every machine that has a component.
pub data Workaround {
  component: Pattern,
  options: List<BootOption>,
  images: List<ImageName>?,  // If this is left out, it applies to every image.
}

// How many good startups a machine has before its first trial of an image that it's failing on.
pub type RetryAfter = Int where 1 <= it <= 1_000

// The most wanted image comes first, and the safest last.
pub data Catalog {
  images: List<Image>,
  workarounds: List<Workaround> = [],
  retry_after: RetryAfter? = none,
  pins: Pins = Pins(),
}
  where not images.is_empty(), "needs at least one image",
    has_distinct_names(images), "has two images with the same name",
    names_only_listed_images(workarounds, images),
    "has a workaround for an image that it doesn't list",
    pins_only_listed_images(pins, images), "has a pin for an image that it doesn't list",
    options_fit(workarounds, images),
    "has an image whose options and workarounds are over 8,000 bytes"

pub Catalog is Json

fn has_distinct_names(images: [Image]) -> Bool {
  images.all(image => images.count(other => other.name == image.name) == 1)
}

fn names_only_listed_images(workarounds: [Workaround], images: [Image]) -> Bool {
  workarounds.all(workaround => {
    (workaround.images else []).all(name => images.any(image => image.name == name))
  })
}

fn pins_only_listed_images(pins: Pins, images: [Image]) -> Bool {
  pins.list.all(pin => images.any(image => image.name == pin.image))
}

fn options_fit(workarounds: [Workaround], images: [Image]) -> Bool {
  images.all(image => image.options_with(workarounds).join(" ").size <= max_options_size)
}

pub fn Image.build(self) -> Build { Build { image: @name, revision: @revision } }

pub spec fn meets_requirements(hardware: Hardware, image: Image) -> Bool {
  image.min_memory_mb <= hardware.memory_mb
    and (every pattern in image.requires { hardware.includes(pattern) })
    and (every pattern in image.incompatible { not hardware.includes(pattern) })
}

pub fn Image.runs_on(self, hardware: Hardware) -> Bool {
  claim result == meets_requirements(hardware, self)

  hardware.memory_mb >= @min_memory_mb
    and @requires.all(pattern => hardware.has(pattern))
    and not @incompatible.any(pattern => hardware.has(pattern))
}

pub fn Catalog.has(self, build: Build) -> Bool { @images.any(image => image.build() == build) }

// The most wanted comes first.
pub spec fn Catalog.runnable(self, hardware: Hardware) -> [Image] {
  @images.filter(image => meets_requirements(hardware, image))
}

pub proof fn runnable_names_differ(catalog: Catalog, hardware: Hardware) {
  spec images = catalog.runnable(hardware)
  claim every one in images {
    every other in images {
      if one.name == other.name { one.build() == other.build() }
    }
  }
}

pub fn Catalog.images_for(self, hardware: Hardware) -> List<Image> {
  claim result == @runnable(hardware)

  @images.filter(image => image.runs_on(hardware))
}

// The current revision of the image that the machine is pinned to, if any.
pub fn Catalog.pinned_build(self, id: MachineId) -> Build? {
  claim result?.image == @pins.image_of(id)
  claim if result is some(build) { @has(build) }
  claim every image in @images {
    (image.build() == result) == (image.name == @pins.image_of(id))
  }

  name = try @pins.image_for(id)
  image = @images.first_where(image => image.name == name) else panic("it's listed")
  image.build()
}

spec fn Workaround.adds(self, option: BootOption, image: ImageName) -> Bool {
  @options.has(option) and if @images is some(named) { named.has(image) }
}

// The image's own options come first, and then the workarounds' in the catalog's order. An option
// that's repeated keeps only its last place, since that's the one that a kernel goes by.
fn Image.options_with(self, workarounds: [Workaround]) -> List<BootOption> {
  claim every option: BootOption {
    result.has(option)
      == (@options.has(option) or any workaround in workarounds { workaround.adds(option, @name) })
  }

  var options = copy @options
  for done, workaround in workarounds {
    invariant every option: BootOption {
      options.has(option)
        == (@options.has(option) or any i in 0..done { workarounds[i].adds(option, @name) })
    }

    if workaround.images?.has(@name) else true { options.extend(workaround.options) }
  }

  Set.of(options.reversed()).keys().reversed()
}

// Whether these are the image's own options and its workarounds for this hardware, and no others.
pub spec fn Catalog.prescribes(
  self,
  options: [BootOption],
  image: Image,
  hardware: Hardware,
) -> Bool {
  every option: BootOption {
    options.has(option)
      == (image.options.has(option) or any workaround in @workarounds {
        hardware.includes(workaround.component) and workaround.adds(option, image.name)
      })
  }
}

pub fn Catalog.options_for(self, image: Image, hardware: Hardware) -> List<BootOption> {
  claim @prescribes(result, image, hardware)

  image.options_with(@workarounds.filter(workaround => hardware.has(workaround.component)))
}
