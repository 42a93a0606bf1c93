.rain { --by: -40px 130px; stroke: #dfe8fa99; stroke-width: 1.6; animation: pass 0.6s linear infinite }
.snow { --by: -70px 90px; fill: white; animation: pass 3.1s linear infinite }
.gust { --by: 260px 0; fill: none; stroke: #fffb; stroke-width: 2.2; stroke-linecap: round; animation: pass 1.7s linear infinite }
.mist { --by: 110px 0; fill: #f2f3f073; animation: pass 5.3s linear infinite }
.dust { --by: 90px -14px; fill: #a8622a99; animation: pass 4s linear infinite }
.lantern { --by: 10px -70px; fill: #ffc864; animation: pass 6.5s linear infinite }
.star { --by: 0 0; fill: white; animation: pass 4s infinite }
.rain, .snow, .gust, .mist, .dust, .lantern, .star { animation-delay: inherit }

.thunderhead { fill: #262c47 }
.bolt { fill: #fff3a8; animation: strike 4s -0.3s infinite }
.burst { stroke-width: 2.5; stroke-linecap: round; animation: burst 2.8s ease-out infinite }

@keyframes pass {
  from { opacity: 0 }
  20%, 80% { opacity: 1 }
  to { opacity: 0; translate: var(--by) }
}

@keyframes strike { from, 45%, to { opacity: 0 } 4%, 20% { opacity: 1 } }
@keyframes burst { from { scale: 0 } 60% { opacity: 1 } to { opacity: 0; scale: 1.3 } }
