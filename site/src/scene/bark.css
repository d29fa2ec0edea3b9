.bark-ridge { fill: #96734f; }
.bark-furrow { fill: #5a3d28; }
.bark-lichen { fill: #b9c4a059; }
.bark-moss { fill: #5f7d35a6; }
