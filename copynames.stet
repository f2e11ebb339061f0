// Names copies of things, such as files, layers and documents, under declared patterns.

pub module
