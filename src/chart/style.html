<style>
text { font: 12px Inter, "Segoe UI", Helvetica, Arial, sans-serif; fill: #1f2733 }
.middle { text-anchor: middle }
.end { text-anchor: end }
.bold { font-weight: 700 }
.quiet { fill: #5d6673 }
.halo { stroke: #fff; stroke-width: 3; stroke-linejoin: round; paint-order: stroke }
.paper { fill: #fff }
.title { font-size: 19px; font-weight: 700 }
.verdict { font-size: 24px; font-weight: 700; fill: #fff; letter-spacing: 1px }
.passed { fill: #1a7f45 }
.failed { fill: #c9252d }
.zone { fill: #f1f3f6 }
.even { fill: #f9fafb }
.tab { fill: currentColor; stroke: #fff; stroke-width: 1.5 }
.setting { stroke: #6b7480; stroke-width: 1.5; stroke-dasharray: 1.5 3 }
.grid { stroke: #1f2733; stroke-opacity: .08 }
.axis { stroke: #6b7480 }
.band { fill-opacity: .17 }
.peak { fill: #2e9e5b }
.soak { fill: #e8b020 }
.melting { stroke: #c2501c; stroke-width: 1.3; stroke-dasharray: 7 4 }
.peak-words { fill: #1a7f45; font-weight: 700 }
.soak-words { fill: #8f6600; font-weight: 700 }
.molten-words { fill: #b34716; font-weight: 700 }
.curve { fill: none; stroke: currentColor; stroke-width: 2; stroke-linejoin: round }
.loose { stroke-width: 1.5; stroke-dasharray: 5 3 }
.predicted { stroke-opacity: .45 }
.hollow { fill: none; stroke: currentColor; stroke-width: 1.5 }
.cross { stroke: #1f2733; stroke-width: 2.2; stroke-linecap: round }
.mark { fill: currentColor; stroke: #fff; stroke-width: 1.2 }
.spike { fill: #fff; stroke: currentColor; stroke-width: 1.5 }
.swatch { stroke: currentColor; stroke-width: 4; stroke-linecap: round }
.lane { stroke: currentColor; stroke-opacity: .6 }
.soaking { fill: #f0cd6e }
.molten { fill: #f2a57c }
.steepest { fill: #1f2733 }
.heading { font-size: 15px; font-weight: 700 }
.track { stroke: #c3c9d1 }
.limit { stroke: #1a7f45; stroke-width: 1.5 }
.ring { fill: none; stroke: #1f2733; stroke-width: 1.5 }
.ink { fill: #1f2733 }
.probe-0 { color: #0b6bcb }
.probe-1 { color: #e08600 }
.probe-2 { color: #00917a }
.probe-3 { color: #a445b2 }
.probe-4 { color: #7a5230 }
.probe-5 { color: #27a9d6 }
.probe-6 { color: #6f8f00 }
.probe-7 { color: #e0679f }
.probe-8 { color: #3a3a98 }
.probe-9 { color: #b39b00 }
.gray { color: #868e99 }
.red { color: #c9252d }
.warm { color: #fbe9c6 }
.hot { color: #f6c3a6 }
.cool { color: #d3e5f6 }
</style>
