// The command comes in a later step. So far there's only the old module, and its tests.

fn main() {}
