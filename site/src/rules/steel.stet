// What a job is made of: pieces of steel, trailers, and the site that they go to.
import json { Json }

// Weights and lengths are decimals and not floats, so that their sums are exact.
pub type Kg = Decimal(2)
pub type Meters = Decimal(3)

pub type Weight = Kg where 0 < it <= 500_000, "must be over 0 and at most 500,000 kg"
pub type Length = Meters where 0 < it <= 100, "must be over 0 and at most 100 m"

// Trailers are numbered from 1, and so are layers, from the deck up.
pub data Place is Json { trailer: Int, layer: Int }

// The mark is the name that's painted on the piece. One with no place is unloaded.
pub data Piece is Json { mark: Text, weight: Weight, length: Length, place: Place? = none }

pub fn Piece.is_on(self, trailer: Int) -> Bool {
  @place is some(place) and place.trailer == trailer
}

// The piece's layer, or 0 if it's unloaded.
pub fn Piece.layer(self) -> Int { @place?.layer else 0 }

// Whether this piece is in a higher layer of the same trailer.
pub fn Piece.is_above(self, other: Piece) -> Bool {
  other.place is some(below) and @is_on(below.trailer) and @layer() > below.layer
}

// The code and its claims share these three, so here is what they mean in terms of places alone.
pub proof fn places_are_read_rightly(piece: Piece, other: Piece, place: Place) {
  claim (piece.is_on(place.trailer) and piece.layer() == place.layer) == (piece.place == place)
  claim piece.is_on(place.trailer) == (piece.place?.trailer == place.trailer)
  claim piece.is_above(other)
    == (piece.place is some(upper)
      and other.place is some(lower)
      and upper.trailer == lower.trailer
      and upper.layer > lower.layer)
}

pub type Across = Int where 1 <= it <= 8, "must be from 1 to 8"
pub type Layers = Int where 1 <= it <= 12, "must be from 1 to 12"

// `across` is how many pieces fit side by side in one layer.
pub data Trailer is Json {
  max_weight: Weight = 22_000,
  max_length: Length = 13.6,
  across: Across = 3,
  max_layers: Layers = 5,
}

// Whether it could carry this piece, if it carried nothing else.
pub fn Trailer.could_carry(self, piece: Piece) -> Bool {
  piece.weight <= @max_weight and piece.length <= @max_length
}

pub type Bays = Int where 1 <= it <= 4, "must be from 1 to 4"
pub type Room = Meters where 0 <= it <= 100_000, "must be from 0 to 100,000 m"

pub data Site is Json {
  // How many trailers can stand under the crane at once.
  bays: Bays = 2,
  // How much steel can lie on the ground at once, as the sum of the pieces' lengths.
  ground: Room = 30,
  // How much longer a piece may be than the longest one in the layer under it.
  overhang: Room = 0.5,
}
