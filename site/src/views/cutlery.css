.cutlery { display: none }
.shadow { fill: #0000004d }

@media (width >= 78rem) {
  .cutlery { display: inline }
}
