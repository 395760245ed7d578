.columns { align-items: stretch; gap: 1rem }
section { align-content: start }
#warnings li { display: grid; grid-template-columns: 6rem 1fr; gap: 0.6rem; align-items: baseline; margin: 0 0 0.3rem }
#warnings .badge { justify-content: center }
.minimums { display: grid; grid-template-columns: repeat(auto-fill, minmax(4.2rem, 1fr)); gap: 0.6rem }

@media screen {
  #warnings { max-height: 14rem; overflow-y: auto }
}
