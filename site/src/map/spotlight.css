.shade { fill: #39404d; fill-opacity: 0.17; fill-rule: evenodd }
.lit { fill: #fffbe0; fill-opacity: 0.3 }
.reach { fill: none; stroke: var(--faint-ink); stroke-opacity: 0.6; stroke-dasharray: 2 5 }

@media print {
  .spotlight { visibility: hidden }
}
