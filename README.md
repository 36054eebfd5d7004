# filetypes
Compiles thousands of file signatures into one decision graph, which identifies a file by looking at only a few of its bytes.
