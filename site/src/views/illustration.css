/* Each class here is a Motion, from art/marks.stet. In the scene, y goes up. */
@media (prefers-reduced-motion: no-preference) {
  .flicker, .drift, .swing { transform-box: fill-box; }
  .flicker { transform-origin: 50% 0; animation: flicker 0.9s steps(3) infinite alternate; }
  .drift { transform-origin: center; animation: drift 4.5s linear infinite; }
  .drift:nth-child(2) { animation-delay: -1.5s; }
  .drift:nth-child(3) { animation-delay: -3s; }
  .rise { animation: rise 1s linear infinite; }
  .bob { animation: bob 1.8s ease-in-out infinite alternate; }
  .swing { transform-origin: 50% 100%; animation: swing 1s ease-in-out infinite alternate; }
  .hoist { animation: hoist 6s ease-in-out infinite alternate; }
}

@keyframes flicker { to { transform: scale(0.88, 1.15) skewX(5deg); } }
@keyframes drift { to { transform: translate(24px, 44px) scale(2.2); opacity: 0; } }
@keyframes rise { to { stroke-dashoffset: -14; } }
@keyframes bob { to { transform: translateY(5px); } }
@keyframes swing { from { transform: rotate(-7deg); } to { transform: rotate(7deg); } }
@keyframes hoist {
  0%, 15% { transform: none; }
  85%, 100% { transform: translateY(calc(var(--travel) * 1px)); }
}
