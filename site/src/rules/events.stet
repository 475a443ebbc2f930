// What a register can record, and a search can look for.

// Baptisms count as births, and burials as deaths.
pub table LifeEvent | plural: Str | title: Str | plural_title: Str {
  birth             | "births"    | "Birth"    | "Births"
  marriage          | "marriages" | "Marriage" | "Marriages"
  death             | "deaths"    | "Death"    | "Deaths"
}

pub type LifeEvents = List<LifeEvent> where not it.is_empty()
