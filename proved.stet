// Stet looks for a file of this name. It ships it to the package's users, and proves it along with
// the modules that it imports.

import ./batching
import ./result_types
