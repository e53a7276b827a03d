# Size Advice by Deadline

A TCP server that suggests a size for every garment on a page.
