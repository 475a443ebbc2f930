// The districts that townlands are grouped into, and the registers that they kept.
import ./years { Span }

pub table Kind | noun: Str               | title: Str              | plural: Str {
  parish       | "parish"                | "Parish"                | "Parishes"
  registration | "registration district" | "Registration district" | "Registration districts"
}

// The kind is part of the id, so a district can't be filed under the wrong one.
pub data DistrictId { kind: Kind, number: Int }

pub type Name = Text where not it.is_blank(), "Give it a name."

pub const tint_count = 8

// Which of the map's colours a district is washed in.
pub type Tint = Int where 0 <= it < tint_count

pub data District { name: Name, tint: Tint }

pub type RegisterId = distinct Int

// A surviving book. The note says where to find it.
pub data Register { title: Name, district: DistrictId, years: Span, note: Text = "" }
