// One cook's kitchen.

import ./arrangement { Arrangement }

pub data Kitchen { current: Arrangement = Arrangement {}, revision: Int = 0 }
