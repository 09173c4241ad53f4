.skin { fill: #e9b48f }
.silver { fill: #e6e4ef }
.brown { fill: #5b3a29 }
.ginger { fill: #d9662e }
.tweed { fill: #b9a35c }
.line, .feature { stroke: #3a2230; stroke-width: 1.5; stroke-linecap: round; stroke-linejoin: round }
.line { fill: none }
.feature { fill: #3a2230 }
