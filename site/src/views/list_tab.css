.tools { margin-bottom: 0.75rem }

@media screen {
  .order { max-height: 28rem }
}

@media print {
  .tools { display: none }
}
