// Reads the numbers in a transfer request, and writes them back as exact prefix blocks.

// A panic would end the daemon's call, so no index or sum may fail on any input.
must only panic explicitly

import ./src/entries
