// The campaign that the scenes share.
import ../share/offer { Offer, Version }

pub fn stove() -> Offer {
  Offer {
    title: "Trail stove",
    pitch: "Boils a liter in three minutes.",
    versions: [
      Version { id: 1, name: "Ember", color: "#c2410c", price: 89.00, minimum: 3 },
      Version { id: 2, name: "Moss", color: "#4d7c0f", price: 94.50, minimum: 2 },
      Version { id: 3, name: "Slate", color: "#475569", price: 120.00, minimum: 4 },
    ],
  }
}
