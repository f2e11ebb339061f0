# copynames
A Stet package that names copies of things, such as files, layers and documents.
