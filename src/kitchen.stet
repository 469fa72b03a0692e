// One cook's kitchen.

pub data Kitchen { revision: Int = 0 }
