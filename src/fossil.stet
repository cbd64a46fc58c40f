// What can be known about a fossil: its traits, and the rock layer where it lay.
import ./tree { fossil_count }

pub const trait_count = 6
pub const layer_count = 8

// Layer 1 is the deepest and oldest.
pub type Layer = Int where 1 <= it <= layer_count

// Each trait comes in three forms, and any of them can turn into any other in one change.
pub type Form = absent | plain | showy

pub table Trait | plain_word: Str | showy_word: Str {
  shell         | "dome"          | "coil"
  spines        | "short"         | "long"
  eyes          | "pair"          | "many"
  legs          | "feet"          | "fins"
  tail          | "whip"          | "fork"
  jaws          | "beak"          | "fang"
}

pub fn Trait.word(self, form: Form) -> Str {
  match form {
    :absent => "none"
    :plain => @plain_word
    :showy => @showy_word
  }
}

// A form for each trait, in the order of `Trait.all`. It's none where the trait is unknown.
pub type Traits = [Form?; trait_count]

pub data Fossil { name: Text, layer: Layer, traits: Traits }

// The fossils, by id.
pub type Fossils = [Fossil; fossil_count]

pub fn Fossil.form(self, part: Trait) -> Form? { @traits[Int(part)] }
