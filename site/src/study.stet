// All that the student is working on. It runs as Wasm, which is several times faster here than
// JavaScript, so the page only calls what's exported.
import ./plain { Plain }
import ./world { Order, Readings, Sight, World }

// Nothing is sown but the opening pattern, and what the student orders.
claim never uses Plain.sow except [World.new, World.obey]

pub unique type Study { mine: World }

export fn Study.new() -> Study { Study { mine: World() } }

export fn Study.pass_day(edit self) { @mine.pass_day() }

export fn Study.obey(edit self, order: Order) { @mine.obey(order) }

export fn Study.is_too_close(self, order: Order) -> Bool { @mine.is_too_close(order) }

export fn Study.readings(self) -> Readings { @mine.readings() }

export fn Study.sight(self) -> Sight { @mine.sight() }
