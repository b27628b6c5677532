select { width: auto }

@media print {
  select { display: none }
}
