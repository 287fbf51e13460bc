// What visitors object to. An objection is known by its words, since agents can add their own.

pub type Objection = Text
  where not it.is_blank() and it.char_count() <= 60, "Word each objection in up to 60 characters."

// `fix` is what a landlord would do about it, or none if nothing can be done.
pub data Common { objection: Objection, fix: Text? }

pub data Group { title: Text, items: List<Common> }

// Saved viewings and offers hold each `objection` as it's spelled here, so don't reword those.
pub const checklist: List<Group> = [
  Group {
    title: "Terms",
    items: [
      Common { objection: "No pets", fix: "Allow pets" },
      Common { objection: "High deposit", fix: "Lower the deposit" },
      Common { objection: "Long lease", fix: "Offer a shorter lease" },
      Common { objection: "Move-in date", fix: "Be flexible on move-in" },
    ],
  },
  Group {
    title: "Condition",
    items: [
      Common { objection: "Old carpet", fix: "Replace the carpet" },
      Common { objection: "Needs paint", fix: "Repaint" },
      Common { objection: "Dated kitchen", fix: "Update the kitchen" },
      Common { objection: "Dated bathroom", fix: "Update the bathroom" },
    ],
  },
  Group {
    title: "Amenities",
    items: [
      Common { objection: "No parking", fix: "Include parking" },
      Common { objection: "No washer", fix: "Install a washer" },
      Common { objection: "No dishwasher", fix: "Install a dishwasher" },
      Common { objection: "No air conditioning", fix: "Add air conditioning" },
    ],
  },
  Group {
    title: "Can't be fixed",
    items: [
      Common { objection: "Too small", fix: none },
      Common { objection: "Location", fix: none },
      Common { objection: "No elevator", fix: none },
    ],
  },
]

const common: List<Common> = checklist.flat_map(group => group.items)

pub const on_checklist: List<Objection> = common.map(item => item.objection)

// An agent's own objection is left to the landlord to judge.
pub fn is_fixable(objection: Str) -> Bool {
  not common.any(item => item.objection == objection and item.fix is none)
}

pub fn fix_for(objection: Str) -> Text {
  common.first_where(item => item.objection == objection)?.fix else "Fix “{objection}”"
}

expect fix_for("No pets") == "Allow pets" and fix_for("Broken buzzer") == "Fix “Broken buzzer”"
expect is_fixable("No pets") and is_fixable("Broken buzzer") and not is_fixable("Too small")
