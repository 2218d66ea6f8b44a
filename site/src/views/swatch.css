.swatch { display: grid; gap: 0; margin: 0 }
svg, input { width: 100%; min-width: 0; margin: 0 }
polygon { stroke: #33291d66; stroke-width: 2; stroke-linejoin: round }

figcaption {
  display: flex;
  justify-content: space-between;
  margin: 0;
  color: var(--faded);
  font-size: 0.85rem;
  font-style: italic;
  line-height: 1;
}
