// Kinds of color vision.

pub table Vision | label: Str       | description: Str {
  typical        | "Typical vision" | "I'm not colorblind"
  deutan         | "Deutan"         | "Red-green, weak in green (deutan)"
  protan         | "Protan"         | "Red-green, weak in red (protan)"
  tritan         | "Tritan"         | "Blue-yellow (tritan)"
  mono           | "Monochrome"     | "Little or no color"
  unsure         | "Colorblind"     | "Colorblind, but I'm not sure how"
}
