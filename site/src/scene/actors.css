@media (prefers-reduced-motion: no-preference) {
  .downpour { animation: fall 0.35s linear infinite }
  .bobbing { animation: bob 2s ease-in-out infinite alternate }
  .rumbling { animation: rumble 0.12s linear infinite alternate }
  .wriggling { animation: wriggle 1.1s ease-in-out infinite alternate }
  .pecking { animation: peck 5s ease-in-out infinite }
  .soaring { animation: soar 2.6s ease-in-out infinite alternate }
}

/* The rain moves along its slant by one dash and one gap, so the loop has no seam. */
@keyframes fall { to { translate: -12.8px 58.6px } }
@keyframes bob { from { rotate: -3deg } to { rotate: 3deg } }
@keyframes rumble { to { translate: 0 -1px } }
@keyframes wriggle { from { rotate: -16deg } to { rotate: 12deg } }
@keyframes peck { 0%, 84%, 100% { rotate: 0deg } 92% { rotate: 26deg } }
@keyframes soar { from { translate: -14px 6px; rotate: -9deg } to { translate: 14px -6px; rotate: 9deg } }
