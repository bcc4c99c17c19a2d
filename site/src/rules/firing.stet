// A firing as it's seen: the glaze is poured on, the pot glows, and it cools to a shine.
import ./easing { eased }
import ./piece { Piece }

// These are in seconds from the start.
const poured = 1.2
const hottest = 2.3
const cooled = 4.0

pub data Firing { piece: Piece, seconds: F64 = 0.0 }

// How far down the pot the glaze has run, from 0 to 1.
pub fn Firing.coverage(self) -> F64 { eased(@seconds, 0.0, poured) }

pub fn Firing.heat(self) -> F64 {
  eased(@seconds, poured, hottest) - eased(@seconds, hottest, cooled)
}

pub fn Firing.has_melted(self) -> Bool { @seconds >= hottest }

pub fn Firing.is_done(self) -> Bool { @seconds >= cooled }
