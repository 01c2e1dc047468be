
3026166972 22391 37 2 4913
