// What a register can record, and a search can look for.

// Baptisms count as births, and burials as deaths.
pub table LifeEvent | plural: Str | title: Str | plural_title: Str | verb: Str | verb_title: Str {
  birth             | "births"    | "Birth"    | "Births"          | "born"    | "Born"
  marriage          | "marriages" | "Marriage" | "Marriages"       | "married" | "Married"
  death             | "deaths"    | "Death"    | "Deaths"          | "died"    | "Died"
}

pub type LifeEvents = List<LifeEvent> where not it.is_empty()
