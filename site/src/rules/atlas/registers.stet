// Adding, changing and deleting registers. That changes nothing else, so it moves no townland.
part of atlas

pub fn Atlas.register(self, id: RegisterId) -> read Register {
  @registers.get(id) else panic("no register has this id")
}

pub fn Atlas.add_register(edit self, register: Register) {
  claim succeeds == old @districts.has(register.district)

  // It's kept as it was entered, beside all the others, even one that's just like it.
  claim if succeeds { @registers.values() == old @registers.values() + [register] }
  claim every id, other in old @registers { @registers.get(id) == other }
  claim if fails { identical(self, old self) }
  claim identical(self, Atlas { ..old self, registers: @registers, next_id: @next_id })

  if not @districts.has(register.district) { fail Refusal.gone }
  @registers[RegisterId(@next_id)] = register
  @next_id += 1
}

pub fn Atlas.change_register(edit self, id: RegisterId, register: Register) {
  claim succeeds == (old @registers.has(id) and old @districts.has(register.district))
  claim if succeeds { @registers.get(id) == register } else { identical(self, old self) }
  claim every other: RegisterId {
    other == id or @registers.get(other) == (old @registers).get(other)
  }

  claim identical(self, Atlas { ..old self, registers: @registers })

  if not @registers.has(id) or not @districts.has(register.district) { fail Refusal.gone }
  @registers[id] = register
}

pub fn Atlas.remove_register(edit self, id: RegisterId) {
  claim not @registers.has(id)
  claim every other: RegisterId {
    other == id or @registers.get(other) == (old @registers).get(other)
  }

  claim identical(self, Atlas { ..old self, registers: @registers })

  @registers.retain((other, _) => other != id)
}
