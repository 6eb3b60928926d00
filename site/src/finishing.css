@media (max-width: 900px) {
  .finish { padding-inline: 7px }
}
