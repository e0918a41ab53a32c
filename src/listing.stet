// The list that a run prints.
import ./captions { Caption }

// A blank line separates each caption from the next.
pub fn list_captions(shown: [Caption]) -> Text {
  claim result == shown.map(caption => caption.listing()).join("\n")

  shown.map(caption => caption.listing()).join("\n")
}

// All that a run prints. Only a search has a count of the eclipses that were passed over.
pub fn full_list(shown: [Caption], passed_over: Size?) -> Text {
  claim if passed_over is none { result == list_captions(shown) }
  claim if passed_over is some(count) and not shown.is_empty() {
    result.bytes
      == list_captions(shown).bytes + "\nShown: {shown.size}. Passed over: {count}.\n".bytes
  }

  count = passed_over else return list_captions(shown)
  counts = "Shown: {shown.size}. Passed over: {count}.\n"
  if shown.is_empty() { counts } else { "{list_captions(shown)}\n{counts}" }
}
