// The labels that come with the page, from easy to hard.
import json { Json }
import ./wording { Source, Wording }

// What's saved for a label goes by its id, so a lesson's id and text should change together.
//
// Other modules see the private fields only as a `Wording`. They're separate here because labels
// are saved that way, and one that was saved without `marks_capitals` has to open unticked.
pub type Label {
  pub readonly key id: Text,
  pub readonly title: Text,
  text: Text,
  pub readonly note: Text = "",
  source: Source = :english,
  marks_capitals: Bool = false,
}

pub Label is Json

pub fn Label.new(id: Str, title: Str, wording: Wording) -> Label {
  Wording { text, source, marks_capitals } = wording
  Label { id, title, text, source, marks_capitals }
}

pub fn Label.wording(self) -> Wording {
  Wording { text: @text, source: @source, marks_capitals: @marks_capitals }
}

pub const lessons: List<Label> = [
  Label {
    id: "jars",
    title: "Kitchen jars",
    text: "tea\nrice\nsalt",
    note: "Start at the right, and move the guide down for the third line.",
  },
  Label {
    id: "top-rows",
    title: "The first ten letters",
    text: "bag\nbadge\ncabbage",
    note: "From a to j, no letter has a dot in the bottom row. Don't let them sink.",
  },
  Label {
    id: "twins",
    title: "Mirror twins",
    text: "fire door\nwide jar\nfresh water",
    note: "Mirrored, e is i, d is f, h is j and r is w.",
  },
  Label {
    id: "spaces",
    title: "Small words",
    text: "this way up\ndo not bend\nkeep it dry",
    note: "A space is exactly one empty window.",
  },
  Label {
    id: "parcel",
    title: "A parcel of books",
    text: "sita gurung\nschool library\npokhara\nnepal",
    note: "Keep your place along a line that's nearly full.",
  },
  Label {
    id: "medicine",
    title: "A medicine bottle",
    text: "cough syrup\none spoon\ntwice a day\nafter food\nshake well",
    note: "Someone will rely on every cell of this one.",
  },
  Label {
    id: "pangram",
    title: "Every letter",
    text: "how\nquickly\ndaft\njumping\nzebras\nvex",
    note: "This takes the whole alphabet, and the whole sheet.",
  },
  Label {
    id: "doors",
    title: "Doors and shelves",
    text: "Room 12\nClass 5b\nRs. 1,250\nNO ENTRY",
    note: "Each sign has a window of its own. Without the number sign, 12 is ab.",
    marks_capitals: true,
  },
]
