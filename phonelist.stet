// Reads the numbers in a transfer request, and writes them back as exact prefix blocks.
