.train { --livery: #1d4e89 }
.train:nth-child(even) { --livery: #6d2147 }
