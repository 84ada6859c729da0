// How many stories the page may have, in all and for each publisher and topic.

pub type Natural = Int where it >= 0

// A limit that's the same for every name, apart from some exceptions.
pub data Quota { usual: Natural, exceptions: Map<Text, Natural> = Map() }

pub fn Quota.of(self, name: Str) -> Natural { @exceptions.get(name) else @usual }

pub data Limits { slots: Natural, publishers: Quota, topics: Quota }
