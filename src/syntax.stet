// What a scene file says, before anything is expanded.
import ./source { Location }
import ./value { Value }

pub data Definition { name: Text, body: Block, location: Location }

// The statements between a pair of braces. They're about one object and what's inside it.
pub data Block { children: List<Child> = [], assignments: Map<Text, Frozen<Assignment>> = Map() }

pub data Child { name: Text, body: Block, location: Location }

pub data Assignment { new_value: Value, location: Location }
