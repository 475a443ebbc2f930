// The districts that townlands are grouped into, and the registers that they kept.
import ./events { LifeEvent, LifeEvents }
import ./years { Span }

pub table Kind | noun: Str               | title: Str              | plural: Str {
  parish       | "parish"                | "Parish"                | "Parishes"
  registration | "registration district" | "Registration district" | "Registration districts"
}

// The kind is part of the id, so a district can't be filed under the wrong one.
pub data DistrictId { kind: Kind, number: Int }

pub type Name = Text where not it.is_blank(), "Give it a name."

pub const tint_count = 8

// Which of the map's colours a district is washed in.
pub type Tint = Int where 0 <= it < tint_count

pub data District { name: Name, tint: Tint }

pub type RegisterId = distinct Int

// A surviving book. The note says where to find it. One that was entered before registers said what
// they record has no events, until its form is saved.
pub data Register {
  title: Name,
  district: DistrictId,
  years: Span,
  note: Text = "",
  events: LifeEvents? = none,
}

pub fn Register.is_assumed(self) -> Bool { @events is none }

// Births are assumed whatever the title says, so that an older atlas gives the answers that it did.
pub fn Register.records(self, event: LifeEvent) -> Bool {
  if @events is some(ticked) { ticked.has(event) } else { event == :birth }
}

// The search's claims are worded with `records`, so this pins down what it means.
pub proof fn a_register_records_what_was_ticked(register: Register, event: LifeEvent) {
  claim if register.events is some(ticked) {
    register.records(event) == any tick in ticked { tick == event }
  }

  claim if register.events is none {
    register.records(:birth) and not register.records(:marriage) and not register.records(:death)
  }
}
