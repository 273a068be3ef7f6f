// The note that says where a number can be dialed, such as " (US, CA only)".

import ./plan { Region }

pub fn write(regions: [Region]) -> Text { " (" + regions.join(", ") + " only)" }
