<style>
text { font: 12px Helvetica, Arial, sans-serif; fill: #5d6470 }
.title { font-size: 24px; font-weight: bold; fill: #1f2733 }
.name { font-size: 14px; font-weight: bold; fill: #1f2733; unicode-bidi: isolate }
.undetermined { font-style: italic; fill: #8a5a00 }
.small { font-size: 11px }
.grid { stroke: #e6e2d8 }
.baseline { stroke: #b9b7b0 }
.ridge { stroke: #1f2733; stroke-width: 1.1; stroke-linejoin: round }
.median { stroke: #1f2733; stroke-width: 1.5 }
.tail { stroke: #b9b7b0; fill: none }
.tail.large { stroke: #1f2733; stroke-width: 2 }
text.slight { fill: #82868c }
text.large { font-weight: bold; fill: #1f2733 }
.offer { font-size: 13px; font-weight: bold; fill: #c8283c }
.offer-line { stroke: #c8283c; stroke-width: 1.2; stroke-dasharray: 4 3 }
.offer-mark { stroke: #c8283c; stroke-width: 2 }
</style>
